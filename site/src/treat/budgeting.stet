// The budget, how much of it is used, and the buttons that strip the hall or undo a step.
import widgets/toasts
import ../rules/treatment/plan { Budget, largest_budget }
import ../setup/saved_plan
import ../slider { Slider }
import ../words

pub view Budgeting() {
  // Whether she has just tried to go below what's in use.
  var is_held = false
  live used = words.metres(saved_plan.lined.cost())

  task release {
    restart on saved_plan.lined

    @is_held = false
  }

  fn slide_to(metres: Budget) {
    saved_plan.set_budget(metres)
    @is_held = saved_plan.budget != metres
  }

  <div class="budgeting">
    <label class="slider">
      <span class="used"><b>"Budget"</b> " {saved_plan.budget} m, with {@used} used"</span>
      <Slider
        aria-label="Budget"
        aria-valuetext="{saved_plan.budget} m"
        max={largest_budget}
        position={saved_plan.budget}
        on.slide={slide_to(value)}
      />
    </label>
    <div class="buttons">
      <button class="small" disabled={not saved_plan.can_undo} on.click={try_to_undo()}>
        "Undo"
      </button>
      <button
        class="small"
        disabled={saved_plan.lined.names.is_empty()}
        on.click={saved_plan.strip_all()}
      >
        "Strip all"
      </button>
    </div>
    <p class="hint" role="status">
      if @is_held { "The budget can't go below the {@used} that's in use." }
    </p>
  </div>
}

fn try_to_undo() {
  saved_plan.undo() catch refusal {
    excess = words.metres(refusal.decimetres)
    toasts.show(
      "Undo would put the lining {excess} over the budget. Raise the budget first.",
      kind: :warning,
    )
  }
}
