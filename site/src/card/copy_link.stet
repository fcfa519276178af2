import browser
import icons { Icon }
import ../link
import ../rules/course { CourseNumber }

// A test can't make the browser's clipboard refuse, but it can stand in for this.
pub port Copier {
  write(text: Str) within forever -> copied | refused
}

pub data BrowserCopier {}

pub BrowserCopier is Copier {
  fn write(self, text: Str) -> Copier.write {
    if await Clipboard.write(text) { :copied } else { :refused }
  }
}

type Outcome = copied | refused(address: Text)

pub view CopyLink(number: CourseNumber) {
  var outcome: Outcome? = none

  fn copy_link() {
    address = link.to_course(number)
    @outcome = none
    @outcome = if await Copier.write(address) is :copied { :copied } else { :refused(address) }
  }

  <button class="small" on.click={await copy_link()}><Icon name={icons.link}/>"Copy link"</button>
  <p role="status">
    if @outcome is some(:copied) { "Link copied" }
    if @outcome is some(:refused(address)) {
      "This browser couldn’t copy the link. Copy it from here: "

      // A keyboard has no other way to select it.
      <span class="address" on.mount={document.get_selection()?.select_all_children(element)}>
        {address}
      </span>
    }
  </p>
}
