// Starting another job, and moving jobs to and from files.
import browser
import icons { Icon }
import json
import uploads
import widgets/dialog
import widgets/menus
import widgets/toasts
import ../rules/example
import ../rules/job { Job }
import ../rules/job_file
import ../rules/steel { Trailer }
import ../state/desk
import ../state/screen { Stage }

pub view FileMenu() {
  <menus.Menu class="ghost" aria-label="File">
    view label() {
      <Icon name={icons.folder_open}/><span class="wide-only">"File"</span>
    }
    <menus.MenuItem on.click={switch_to(empty_job(), :pieces)}>"New job"</menus.MenuItem>
    <menus.MenuItem on.click={screen.open_form(:open_file)}>"Open a file…"</menus.MenuItem>
    <menus.MenuItem on.click={save_file()}>"Save to a file"</menus.MenuItem>
    <menus.MenuItem on.click={switch_to(example.north_stand, :loading)}>
      "Open the example"
    </menus.MenuItem>
  </menus.Menu>
}

fn empty_job() -> Job {
  var job = Job("Untitled job")
  job.add_trailer(Trailer {})
  job
}

// A job that an older version let in may break a rule that files are held to. It's saved anyway.
fn save_file() {
  text = json.encode(desk.job)
  Files.download(File([text], "{desk.job.name}.json"))
  _ = job_file.read(text) catch mistake {
    warning = "That file won't open again, so mend this and save another. {mistake.message}"
    toasts.show(warning, kind: :warning, duration: 0s)
  }
}

// Undo brings the old job back, but only until the page is closed, so this asks first.
action switch_to(next: Job, stage: Stage) {
  skip if running

  if desk.job != empty_job() and desk.job != example.north_stand {
    detail = "This browser keeps one job. To keep this one too, save it to a file first."
    if not await dialog.confirm(
      "Replace “{desk.job.name}”?",
      detail: detail,
      accept: "Replace",
      is_destructive: true,
    ) {
      return
    }
  }

  desk.replace_job(next)
  screen.show(stage)
}

pub view OpenFile() {
  var problem: Text? = none

  action read_file(file: File) {
    skip if running

    text = await Files.read_text(file)
    job = job_file.read(text else "") catch mistake {
      @problem = mistake.message
      return
    }

    switch_to(job, :loading)
    screen.close_form()
  }

  <dialog.Dialog aria-label="Open a job" class="form-dialog" on.close={screen.close_form()}>
    <div class="stack">
      <h2>"Open a job"</h2>
      <uploads.DropZone class="empty" on.files={if value.first() is some(file) { read_file(file) }}>
        <p>"Drop a file here that this page saved."</p>
        <uploads.FileButton
          accept=".json"
          multiple={false}
          on.files={if value.first() is some(file) { read_file(file) }}
        >
          "Choose a file"
        </uploads.FileButton>
      </uploads.DropZone>
      if @problem is some(message) {
        <p class="alert danger" role="alert">{message}</p>
      }
      <button on.click={screen.close_form()}>"Cancel"</button>
    </div>
  </dialog.Dialog>
}
