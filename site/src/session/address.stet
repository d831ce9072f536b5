// Keeps the trail in the page's address.
import browser
import router
import widgets/toasts
import ../catalog
import ../links
import ../trail { Trail }
import ../words

// Returns none if the address has no trail, or a damaged one.
pub fn linked_trail() -> Trail? { links.read(try router.query("trail"), catalog.models) }

task report_damaged_link {
  if router.query("trail") is not none and linked_trail() is none {
    toasts.show(words.damaged_link, kind: :warning)
  }
}

pub fn update_address(shown: Trail) {
  claim router.replace called

  router.replace("?trail={links.write(shown)}")
}

// The address that the page was opened at may be a damaged one, so this writes it afresh.
pub fn link_to_share(shown: Trail) -> Text {
  update_address(shown)
  "{window.origin}{router.url}"
}
