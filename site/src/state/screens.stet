import ./editor

pub table Screen | label: Str {
  plan           | "Plan"
  sheets         | "Bend sheets"
  materials      | "Materials"
}

pub var current = Screen.plan

pub fn show(screen: Screen) {
  editor.let_go()
  @current = screen
}
