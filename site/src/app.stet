import widgets/dialog
import widgets/shortcuts
import widgets/toasts
import widgets/tooltips
import ./commands
import ./controls { Controls, Menu }
import ./dialogs { Dialogs }
import ./keeping
import ./panels { Briefing, PackingPanel, Scales }
import ./progress
import ./sound
import ./stage { Stage }
import ./verdict { Verdict }
import ./workbench { Workbench }
import ./workshop

// Only a win, the mute button or a change to the shelf saves anything.
claim never uses Storage.set except [
  progress.add_win,
  sound.toggle,
  keeping.add_copy,
  keeping.add_win,
  keeping.remove,
  keeping.receive,
  keeping.revise,
  keeping.set_form,
]

// Deleting a bag asks first.
claim before keeping.remove(_) { dialog.confirm returned true }

var listener = shortcuts.Listener()

fn press_key(event: KeyEvent) {
  command = if workshop.is_open {
    @listener.press(event, commands.for_sewing)
  } else {
    @listener.press(event, commands.for_play)
  }

  if command is some(id) { commands.run(id) }
}

view Page() {
  <main class="dark" class.sewing={workshop.is_open} on.keydown={press_key(event)}>
    <header>
      <h1>"Raccoon "<span>"and the Zippers"</span></h1>
      <Menu/>
    </header>
    if workshop.id is some(id) {
      <Workbench id={id}/>
    } else {
      <Briefing/>
      <Verdict/>
      <div class="scene"><Stage/></div>
      <Scales/>
      <PackingPanel/>
      <Controls/>
    }
    <Dialogs/>
    <dialog.ConfirmDialog/>
    <toasts.ToastList/>
    <tooltips.Tooltips/>
  </main>
}
