// A page for planning how a stadium's steel is loaded, so that it comes off in the order it goes
// up.
import icons { Icon }
import widgets/dialog
import widgets/shortcuts
import widgets/tabs
import widgets/toasts
import widgets/tooltips
import ./rules/example
import ./state/desk
import ./state/screen { Stage }
import ./views/board { Board }
import ./views/file_menu { OpenFile }
import ./views/masthead { Masthead }
import ./views/paste_form { PasteForm }
import ./views/piece_form { PieceForm }
import ./views/piece_list { PieceList }
import ./views/plan_progress { PlanProgress }
import ./views/player { Player }
import ./views/scoreboard { Scoreboard }
import ./views/sheets { Sheets }
import ./views/site_form { SiteForm }
import ./views/trailer_form { TrailerForm }

type Shortcut = undo | redo

const commands = [
  shortcuts.Command { id: Shortcut.undo, label: "Undo", keys: "mod+z" },
  shortcuts.Command { id: Shortcut.redo, label: "Redo", keys: "mod+shift+z" },
]

view Page() {
  var listener = shortcuts.Listener()

  <div
    class="app"
    on.keydown={match @listener.press(event, commands) else return {
      :undo => desk.undo_change()
      :redo => desk.redo_change()
    }}
  >
    <Masthead/>
    <main>
      if desk.is_save_unreadable {
        <p class="alert warning" role="alert">
          "The job that was saved in this browser can't be read, so this is "
          if desk.job == example.north_stand { "the example." } else { "an earlier one." }
        </p>
      }
      <Scoreboard/>
      <PlanProgress/>
      <tabs.Tabs
        id="stages"
        aria-label="Stages"
        items={Stage.all}
        selected={screen.stage}
        on.select={screen.show(value)}
      >
        view label(stage) {
          match stage {
            :pieces => <Icon name={icons.clipboard_list}/>
            :loading => <Icon name={icons.truck}/>
            :unloading => <Icon name={icons.circle_play}/>
            :sheets => <Icon name={icons.printer}/>
          }
          {stage.label}
        }
      </tabs.Tabs>
      <tabs.Panel id="stages">
        match screen.stage {
          :pieces => <PieceList/>
          :loading => <Board/>
          :unloading => <Player/>
          :sheets => <Sheets/>
        }
      </tabs.Panel>
    </main>
    if screen.form is some(form) {
      match form {
        :piece(piece, lift) => <PieceForm piece={piece} lift={lift}/>
        :trailer(number, trailer) => <TrailerForm number={number} trailer={trailer}/>
        :site => <SiteForm/>
        :paste => <PasteForm/>
        :open_file => <OpenFile/>
      }
    }
    <dialog.ConfirmDialog/>
    <toasts.ToastList/>
    <tooltips.Tooltips/>
  </div>
}
