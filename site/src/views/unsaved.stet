// The notice of a failed save comes once, and can be dismissed. This stays until all is saved.
import icons { Icon }
import ../saves

pub view UnsavedWarning() {
  <div role="status">
    if saves.is_unsaved {
      <p class="unsaved"><Icon name={icons.save_off}/>"Not saved"</p>
    }
  </div>
}
