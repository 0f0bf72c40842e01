// The budget, how much of it is used, and the buttons that strip the hall or undo a step.
import widgets/toasts
import ../rules/treatment/plan { Budget, largest_budget }
import ../slider { Slider }
import ../words
import ./treatment

pub view Budgeting() {
  // Whether she has just tried to go below what's in use.
  var is_held = false
  live used = words.metres(treatment.lined.cost())

  task release {
    restart on treatment.lined

    @is_held = false
  }

  fn slide_to(metres: Budget) {
    treatment.set_budget(metres)
    @is_held = treatment.budget != metres
  }

  <div class="budgeting">
    <label class="slider">
      <span class="used"><b>"Budget"</b> " {treatment.budget} m, with {@used} used"</span>
      <Slider
        aria-label="Budget"
        aria-valuetext="{treatment.budget} m"
        max={largest_budget}
        position={treatment.budget}
        on.slide={slide_to(value)}
      />
    </label>
    <div class="buttons">
      <button class="small" disabled={not treatment.can_undo} on.click={try_to_undo()}>
        "Undo"
      </button>
      <button
        class="small"
        disabled={treatment.lined.names.is_empty()}
        on.click={treatment.strip_all()}
      >
        "Strip all"
      </button>
    </div>
    <p class="hint" role="status">
      if @is_held { "The budget can't go below the {@used} that's in use." }
    </p>
  </div>
}

fn try_to_undo() {
  treatment.undo() catch refusal {
    excess = words.metres(refusal.decimetres)
    toasts.show(
      "Undo would put the lining {excess} over the budget. Raise the budget first.",
      kind: :warning,
    )
  }
}
