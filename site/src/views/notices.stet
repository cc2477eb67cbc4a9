// Warnings about the saved catalog, which stay for as long as they're true.
import ../state/drafting
import ../state/source

pub view Notices() {
  if source.own is :unusable(text) {
    <p class="notice alert warning" role="alert">
      <span>
        "Your saved catalog can't be used, so the made-up one is being searched. "
        <button class="link" on.click={drafting.mend(text)}>"Mend it"</button>
      </span>
    </p>
  }
  if source.has_failed_to_save {
    <p class="notice alert danger" role="alert">
      if source.own is :in_use(_) {
        "This browser couldn't save your catalog, so a reload will lose it. "
        "To keep a copy, download it from Edit catalog."
      } else {
        "This browser couldn't forget your catalog, so a reload will bring it back."
      }
    </p>
  }
}
