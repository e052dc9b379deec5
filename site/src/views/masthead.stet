// The bar along the top, with the commands that apply to the whole job.
import icons { Icon }
import ../state/desk
import ../state/screen
import ./file_menu { FileMenu }

pub view Masthead() {
  <header class="masthead dark">
    <span class="logo"><Icon name={icons.layers}/></span>
    <hgroup>
      <h1>"Steel Delivery Load Order"</h1>
      <p>{desk.job.name}</p>
    </hgroup>
    <button
      class="ghost icon"
      aria-label="Undo"
      data-tip="Undo"
      disabled={not desk.can_undo}
      on.click={desk.undo_change()}
    >
      <Icon name={icons.undo_2}/>
    </button>
    <button
      class="ghost icon"
      aria-label="Redo"
      data-tip="Redo"
      disabled={not desk.can_redo}
      on.click={desk.redo_change()}
    >
      <Icon name={icons.redo_2}/>
    </button>
    <button class="ghost" aria-label="Job and site" on.click={screen.open_form(:site)}>
      <Icon name={icons.settings_2}/><span class="wide-only">"Job and site"</span>
    </button>
    <FileMenu/>
  </header>
}
