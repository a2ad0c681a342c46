// Which of the page's screens is showing.
import ./course

pub table Screen | title: Str {
  slate          | "Slate"
  labels         | "Labels"
  letters        | "Letter table"
}

pub var current = Screen.slate

pub fn show(screen: Screen) { @current = screen }

pub fn open_label(id: Str) {
  course.choose_label(id)
  show(:slate)
  Window.focus("slate")
}
