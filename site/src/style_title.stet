// What a style is called in a title or a link, as in "Harbor cardigan, Teal".
import ../../src/sets { Names }
import ../../src/styles { Style }

pub fn style_title(style: Style) -> Text { title(style.details.name, style.details.color_name) }

// The same, by the names that a set has.
pub fn title_from(names: Names) -> Text { title(names.style, names.color) }

fn title(name: Str, color: Str) -> Text { "{name}, {color}" }
