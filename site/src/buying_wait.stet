// The one-second wait. When the page jumps or a dialog goes, a buying button may come under the
// player's hand, and a purchase can't be undone. So for a second nothing can be bought in this tab.

const length = 1s

pub action begin() {
  restart if running

  await sleep(length)
}

pub live is_on = begin.running

// What a purchase fails with during the wait.
pub data NotOver {}
