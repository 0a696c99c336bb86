// Tells the player when something that was saved can't be read.
import json { Json }
import storage
import widgets/toasts

// `lost` is said if they have to start afresh. If the slot could be read earlier on this visit, it
// still has that, and `gone_back` is said.
pub helper warning<T: Json + Copy + Owned>(slot: storage.slot<T>, lost: Str, gone_back: Str) {
  var has_warned = false

  // Reads the slot again, and warns at most once a visit.
  pub fn check() {
    slot.read_again()
    if @has_warned or not slot.is_unreadable { return }
    @has_warned = true
    toasts.show(if slot.found is none { lost } else { gone_back }, kind: :warning, duration: 0s)
  }
}
