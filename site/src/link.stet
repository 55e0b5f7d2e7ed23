// The garden in the page's address, which can be sent to a friend.
import router
import ./gardens { Garden }

pub fn garden_named() -> Garden? { gardens.named(try router.query("garden")) }

// This adds no step for the browser's Back button.
pub fn show(garden: Garden) { router.replace("?garden={garden}") }
