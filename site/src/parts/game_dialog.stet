// The frame of the list of airfields and of the choice of a remedy.
import widgets/dialog
import ../buying_wait

// A dialog that begins the one-second wait as it goes. The question about starting again is Stet's
// own, and needn't do that, as it leaves the list of airfields open until that goes too.
pub view GameDialog(on.close, children: view(), ...dialog.Dialog) {
  // `on.close` would miss a dialog that's taken away, as by another tab's move. But a view's tasks
  // are stopped however it goes, and that runs their `on_exit`. So this one awaits something that
  // never comes, only to be there until it's stopped.
  task begin_wait_when_gone {
    on_exit(() => buying_wait.begin())
    await until false
  }

  <dialog.Dialog on.close={on.close()} ...>children()</dialog.Dialog>
}
