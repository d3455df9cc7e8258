import icons { Icon }
import ../pressing

// The file has to follow whatever was being typed when this was pressed.
pub view DownloadButton(label: Str, on.download) {
  <button
    class="ghost small"
    on.click={
      await pressing.wait_for_entries()
      await on.download()
    }
  >
    <Icon name={icons.download}/>{label}
  </button>
}
