// Puts another disc in place of the maker's, and asks first if that would lose their work.
import json
import widgets/dialog
import widgets/toasts
import ./animals/stable
import ./rules/disc { Disc }
import ./state/studio

pub type Replacement = start_over | open(Disc)
type Answer = save_first | replace | keep

// The last disc that this tab saved to a file, or opened from one.
var last_filed: Disc? = none

var question: Text? = none
var answer: Answer? = none

pub fn save_file(disc: Disc) {
  Files.download(Files.from_bytes("carousel-disc.json", "application/json", json.encode(disc)))
  @last_filed = disc
}

// Whether the maker could get the disc back without Undo, which a reload forgets.
fn is_safe() -> Bool {
  current = studio.newest()
  current == stable.first_disc() or current == @last_filed
}

pub action replace_disc(replacement: Replacement) {
  queue if running

  if replacement is :start_over and studio.newest() == stable.first_disc() {
    return toasts.show("This is already the first disc.")
  }

  if not is_safe() {
    match await ask(if replacement is :start_over { "Start over?" } else { "Open this file?" }) {
      // Another tab may have changed the disc while the question was open.
      :save_first => save_file(studio.newest())
      :replace => {}
      :keep => return
    }
  }

  match replacement {
    :start_over => {
      studio.apply(:replace(stable.first_disc()))
      toasts.show("Started over. Undo brings your disc back.")
    }
    :open(opened) => {
      studio.apply(:replace(opened))
      @last_filed = opened
    }
  }
}

fn ask(title: Str) -> Answer {
  @question = title
  await until @answer is not none
  @question = none
  @answer.take() else panic("the question was answered")
}

pub view ReplaceDialog() {
  if @question is some(title) {
    <dialog.AlertDialog
      class="confirm"
      aria-label={title}
      aria-describedby="replacing-warning"
      on.close={@answer = :keep}
    >
      <h2>{title}</h2>
      <p id="replacing-warning">
        "This replaces your disc. Unless it's in a file, it's lost once you leave the page."
      </p>
      <div class="confirm-buttons">
        <button autofocus on.click={@answer = :keep}>"Keep it"</button>
        <button on.click={@answer = :replace}>"Replace it"</button>
        <button class="primary" on.click={@answer = :save_first}>"Save it first"</button>
      </div>
    </dialog.AlertDialog>
  }
}
