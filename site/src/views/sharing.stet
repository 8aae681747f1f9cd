// Ways to get text out of the page.
import browser
import widgets/toasts

pub fn download(text: Text, file_name: Str) { Files.download(File([text], file_name)) }

pub action copy_text(text: Text, notice: Text = "Copied, and ready to paste into a message.") {
  queue if running

  if await Clipboard.write(text) {
    toasts.show(notice, kind: :success)
  } else {
    download(text, "calf-marking.txt")
    toasts.show("This browser wouldn’t copy it, so it’s in a file instead.", kind: :warning)
  }
}
