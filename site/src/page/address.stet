// A lesson's link is this page's address, with the lesson as its fragment.
import browser
import router
import ../link
import ../plan { Plan }
import ../setup { Setup }

fn without_lesson() -> Text { router.url.cut('#').0 }

fn with_lesson(own: Plan) -> Text { "{without_lesson()}#{link.write(own)}" }

pub fn link_to(own: Plan) -> Text { window.origin + with_lesson(own) }

// The address bar has a teacher's lesson while that's showing, so that a reload starts it again.
pub fn follow(shown: Setup) {
  wanted = if shown is :written(own) { with_lesson(own) } else { without_lesson() }
  if wanted != router.url and Href.on_this_site(wanted) is some(to) { router.replace(to) }
}
