// A page for planning how a stadium's steel is loaded, so that it comes off in the order it goes
// up.
import icons { Icon }
import widgets/shortcuts
import widgets/tabs
import widgets/toasts
import widgets/tooltips
import ./state/desk
import ./state/screen { Stage }
import ./views/board { Board }
import ./views/paste_form { PasteForm }
import ./views/piece_form { PieceForm }
import ./views/piece_list { PieceList }
import ./views/player { Player }
import ./views/scoreboard { Scoreboard }
import ./views/sheets { Sheets }
import ./views/site_form { SiteForm }
import ./views/trailer_form { TrailerForm }

type Shortcut = undo | redo

const commands = [
  shortcuts.Command { id: Shortcut.undo, label: "Undo", keys: "mod+z" },
  shortcuts.Command { id: Shortcut.redo, label: "Redo", keys: "mod+shift+z" },
]

view Page() {
  var listener = shortcuts.Listener()

  <div
    class="app"
    on.keydown={match @listener.press(event, commands) else return {
      :undo => desk.undo_change()
      :redo => desk.redo_change()
    }}
  >
    <header class="masthead dark">
      <span class="logo"><Icon name={icons.layers}/></span>
      <hgroup>
        <h1>"Steel Delivery Load Order"</h1>
        <p>{desk.job.name}</p>
      </hgroup>
      <button
        class="ghost icon"
        aria-label="Undo"
        data-tip="Undo"
        disabled={not desk.can_undo}
        on.click={desk.undo_change()}
      >
        <Icon name={icons.undo_2}/>
      </button>
      <button
        class="ghost icon"
        aria-label="Redo"
        data-tip="Redo"
        disabled={not desk.can_redo}
        on.click={desk.redo_change()}
      >
        <Icon name={icons.redo_2}/>
      </button>
      <button class="ghost" aria-label="Job and site" on.click={screen.open_form(:site)}>
        <Icon name={icons.settings_2}/><span class="wide-only">"Job and site"</span>
      </button>
    </header>
    <main>
      <Scoreboard/>
      <tabs.Tabs
        id="stages"
        aria-label="Stages"
        items={Stage.all}
        selected={screen.stage}
        on.select={screen.show(value)}
      >
        view label(stage) { {stage.label} }
      </tabs.Tabs>
      <tabs.Panel id="stages">
        match screen.stage {
          :pieces => <PieceList/>
          :loading => <Board/>
          :unloading => <Player/>
          :sheets => <Sheets/>
        }
      </tabs.Panel>
    </main>
    if screen.form is some(form) {
      match form {
        :piece(piece, lift) => <PieceForm piece={piece} lift={lift}/>
        :trailer(number, trailer) => <TrailerForm number={number} trailer={trailer}/>
        :site => <SiteForm/>
        :paste => <PasteForm/>
      }
    }
    <toasts.ToastList/>
    <tooltips.Tooltips/>
  </div>
}
