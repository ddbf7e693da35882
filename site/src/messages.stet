// The short messages with which the page answers the viewer.
import widgets/toasts

pub fn say(words: Str) { toasts.show(words, duration: 3s) }
