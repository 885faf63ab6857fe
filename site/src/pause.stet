// When the page jumps or a dialog goes, a buying button may come under the player's hand, and a
// purchase can't be undone. So for a moment nothing can be bought in this tab.

const length = 1s

pub action begin() {
  restart if running

  await sleep(length)
}

pub live is_on = begin.running

// Each dialog draws this, so the pause begins whatever closes it, even another tab.
pub view WhenClosed() {
  task watch {
    on_exit(() => begin())
    await until false
  }
}
