// A browser may keep a page that has been left, and bring it up again at Back or Forward. The game
// may have gone on without it, so such a page loads afresh.
import browser

// That takes a while, and meanwhile the page must neither show its old game nor play it.
pub var is_out_of_date = false

task watch_history {
  window.on_pagehide(_ => @is_out_of_date = true)
  window.on_pageshow(event => if event.persisted { load_afresh() })

  // The page isn't left for an address that differs only after a #.
  window.on_popstate(_ => load_afresh())
}

fn load_afresh() {
  @is_out_of_date = true
  window.location.reload()
}
