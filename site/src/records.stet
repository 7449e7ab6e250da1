// The records, which are saved in the browser. Other files change them only by these functions.
import storage
import ./rules/samples { sample_plant }

live store = storage.slot("records", sample_plant(), area: :unsent)

pub live beams = @store.value.beams
pub live is_unreadable = @store.is_unreadable
