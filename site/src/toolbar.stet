// The commands that act on the whole disc.
import icons { Icon }
import json
import uploads
import widgets/toasts
import ./replacing
import ./rules/disc { Disc }
import ./state/studio

action open_file(file: File) {
  queue if running

  text = await Files.read_text(file)
  if text is some(contents) and json.try_decode<Disc>(contents) is some(opened) {
    replacing.replace_disc(:open(opened))
  } else {
    toasts.show("That file isn't a disc that was saved here.", kind: :error)
  }
}

pub view Toolbar(on.print) {
  <div class="toolbar">
    <IconButton label="Undo" disabled={not studio.can_undo} on.click={studio.undo()}>
      <Icon name={icons.undo_2}/>
    </IconButton>
    <IconButton label="Redo" disabled={not studio.can_redo} on.click={studio.redo()}>
      <Icon name={icons.redo_2}/>
    </IconButton>
    <IconButton label="Start over" on.click={replacing.replace_disc(:start_over)}>
      <Icon name={icons.file_plus}/>
    </IconButton>
    <OpenButton/>
    <IconButton label="Save to a file" on.click={replacing.save_file(studio.disc)}>
      <Icon name={icons.save}/>
    </IconButton>
    <button class="primary" on.click={on.print()}>
      <Icon name={icons.printer}/>"Print the disc"
    </button>
  </div>
}

view IconButton(label: Str, children: view(), ...button) {
  <button class="icon ghost" aria-label={label} data-tip={label} ...>children()</button>
}

view OpenButton() {
  <uploads.FileButton
    class="icon ghost"
    aria-label="Open a saved disc"
    data-tip="Open a saved disc"
    accept=".json"
    multiple={false}
    on.files={for file in value { open_file(file) }}
  >
    <Icon name={icons.folder_open}/>
  </uploads.FileButton>
}
