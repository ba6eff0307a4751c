import widgets/dialog
import widgets/shortcuts
import widgets/toasts
import ./commands { Controls, Menu }
import ./dialogs { Dialogs }
import ./keeping
import ./panels { Briefing, PackingPanel, Scales }
import ./progress
import ./sound
import ./stage { Stage }
import ./verdict { Verdict }
import ./workbench { Workbench }
import ./workshop

// Only a win, the mute button or a change to the shelf saves anything.
claim never uses Storage.set except [
  progress.add_win,
  sound.toggle,
  keeping.add_copy,
  keeping.add_win,
  keeping.remove,
  keeping.receive,
  keeping.revise,
  keeping.restore,
]

// Deleting a bag asks first.
claim before keeping.remove(_) { dialog.confirm returned true }

var listener = shortcuts.Listener()

view Page() {
  <main
    class="dark"
    class.sewing={workshop.is_open}
    on.keydown={if @listener.press(event, commands.on_hand) is some(id) { commands.run(id) }}
  >
    <header>
      <h1>"Raccoon "<span>"and the Zippers"</span></h1>
      <Menu/>
    </header>
    if workshop.id is some(id) {
      <Workbench id={id}/>
    } else {
      <Briefing/>
      <Verdict/>
      <div class="scene"><Stage/></div>
      <Scales/>
      <PackingPanel/>
      <Controls/>
    }
    <Dialogs/>
    <dialog.ConfirmDialog/>
    <toasts.ToastList/>
  </main>
}
