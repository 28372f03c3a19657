// Reads the picture, as it was last drawn by `look`.
import shading { Vec2, direction, vec2 }
import test_tabs { BrowserTab, TestColor, css }
import ./helpers { look, on_screen }

pub fn color_of(tab: BrowserTab, point: Vec2) -> TestColor {
  (x, y) = on_screen(point)
  tab.color_at(css("canvas"), x, y)
}

// How many of nine points around this one have a color that passes.
pub fn count_near(tab: BrowserTab, point: Vec2, passes: fn(TestColor) -> Bool) -> Int {
  List.filled_by(9, k => color_of(tab, point + vec2(F32(k % 3 - 1), F32(k / 3 - 1)))).count(passes)
}

// How many of twelve points in a row, going east from this one, have a color that passes.
pub fn count_along(tab: BrowserTab, from: Vec2, passes: fn(TestColor) -> Bool) -> Int {
  List.filled_by(12, k => color_of(tab, from + vec2(F32(k), 0))).count(passes)
}

pub fn brightness(tab: BrowserTab, points: [Vec2]) -> Int {
  points.map(point => color_of(tab, point)).sum(color => color.r + color.g + color.b)
}

pub fn is_grass(color: TestColor) -> Bool { color.g > color.r and color.g > color.b + 15 }

pub fn is_stone(color: TestColor) -> Bool {
  color.b * 3 > max(color.r, color.g) * 2 and color.b > 30
}

pub fn is_white(color: TestColor) -> Bool { is_stone(color) and color.b > 120 }

pub fn is_straw(color: TestColor) -> Bool { color.r > color.g > color.b > 110 }

pub fn is_blue(color: TestColor) -> Bool { color.b > color.g > color.r + 20 }

pub fn is_board(color: TestColor) -> Bool { color.b > color.g > color.r + 30 and color.b > 150 }

pub fn is_steel(color: TestColor) -> Bool { min(color.g, color.b) > color.r + 15 > 130 }

pub fn is_burlap(color: TestColor) -> Bool {
  color.r > color.g > color.b > color.r * 2 / 5 and color.r > color.b + 55
}

pub fn is_blanched(color: TestColor) -> Bool { (color.r - color.g).abs() < 20 and color.b > 80 }

pub fn is_bare(color: TestColor) -> Bool { is_grass(color) or is_blanched(color) }

pub fn is_brown(color: TestColor) -> Bool { color.r > color.g > color.b > color.r * 2 / 5 }

pub fn is_orange(color: TestColor) -> Bool { color.r * 3 / 4 > color.g > color.r / 3 > color.b }

pub fn is_red(color: TestColor) -> Bool { color.r > color.g * 2 and color.r > 80 }

pub fn is_yellow(color: TestColor) -> Bool { color.r > color.g > color.r * 2 / 3 > color.b }

pub fn is_black(color: TestColor) -> Bool { max(max(color.r, color.g), color.b) < 30 }

pub fn is_teal(color: TestColor) -> Bool {
  min(color.g, color.b) > color.r * 2 and color.g > color.b
}

pub fn is_gardener_at(tab: BrowserTab, point: Vec2) -> Bool {
  look(tab)
  is_straw(color_of(tab, point))
    and List
      .filled_by(16, k => point + direction(F32(k) * 0.39) * 2.6)
      .any(near => is_blue(color_of(tab, near)))
}
