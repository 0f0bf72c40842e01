import widgets/dialog
import widgets/tabs
import widgets/toasts
import ./drill/drill { Drill }
import ./drill/session
import ./explore/explore { Explore }
import ./playback/sound { Loudspeaker, WebAudio }
import ./setup/saved_plan
import ./treat/treat { Treat }

with Loudspeaker = WebAudio {}

// Her progress can't be got back, so it's only forgotten once she has said yes.
claim before session.forget() { dialog.confirm returned true }

// Every other change to it is checked against the latest save. Only the plan is saved besides.
claim never uses Storage.set except [session.save, session.forget, saved_plan.save]

table Mode | label: Str {
  drill    | "Drill"
  explore  | "Explore the hall"
  treat    | "Treat the hall"
}

var mode = Mode.drill

view Page() {
  <div class="app dark">
    <header class="masthead" id="masthead">
      <hgroup>
        <h1>"Where the Echo Comes From"</h1>
        <p>"Find the surfaces that send a voice back late"</p>
      </hgroup>
      <tabs.Tabs
        id="modes"
        aria-label="Mode"
        items={Mode.all}
        selected={@mode}
        on.select={@mode = value}
      >
        view label(choice) { {choice.label} }
      </tabs.Tabs>
    </header>
    <main>
      <tabs.Panel id="modes">
        match @mode {
          :drill => <Drill/>
          :explore => <Explore/>
          :treat => <Treat/>
        }
      </tabs.Panel>
    </main>
    <dialog.ConfirmDialog/>
    <toasts.ToastList/>
  </div>
}
