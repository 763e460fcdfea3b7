import test_tabs
import ./helpers { color_on_griddle, looks_like, open_game }
import ./paint/heat_map { color_of }
import ./rules/menu
import ./rules/vector { point }

with test_tabs

test "the heat map shows the griddle's temperatures, each in its own place" {
  tab = open_game()
  heat = menu.dishes[0].after([]).heat
  for at in [point(252.5, 447.5), point(472.5, 302.5), point(102.5, 102.5), point(602.5, 477.5)] {
    expect looks_like(color_on_griddle(tab, at.x, at.y), color_of(heat.under(at)))
  }
}
