// A booked gig's link, as it stands in the address bar.
import browser
import router
import ./booking/link { code_for, read_code }
import ./booking/puzzle { Booking }

const link_prefix = "gig="

// A link may have been cut short anywhere.
pub live has_link = router.fragment().starts_with(link_prefix)
  or (not router.fragment().is_empty() and link_prefix.starts_with(router.fragment()))

// The link's gig, if it can be read. It may have flaws.
pub live linked: Booking? = if router.fragment().strip_prefix(link_prefix) is some(code) {
  read_code(code)
} else {
  none
}

pub fn full_link(booking: Booking) -> Text { "{window.origin}/#{link_prefix}{code_for(booking)}" }

pub fn clear_link() { router.replace("/") }
