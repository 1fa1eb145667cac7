// The parts of large sites that several scripts build.
import ./client { Item }

pub const region_count = 200

// The longest name that an item may have.
pub fn long_name(n: Int) -> Text { n.zero_pad(64) }

// 1,000 audiences, of 5 devices, 4 plans, 10 regions and 5 languages.
pub fn varied_audiences() -> List<Item> {
  List.filled_by(1_000, n => ("audience/d{n % 5}.p{n / 5 % 4}.r{n / 20 % 10}.l{n / 200}", ""))
}

// 1,000 audiences, of 5 devices in each region.
pub fn regional_audiences() -> List<Item> {
  List.filled_by(1_000, n => ("audience/d{n / region_count}.free.r{n % region_count}.en", ""))
}

// A footer that reads one way on the first device, and another way on the rest.
pub fn footer(word: Str) -> Item {
  ("snippet/footer", `{{if device=d0}}Press{{else}}Tap{{end}} ` + word)
}

// A line that reads differently in each region.
pub fn by_region(text: fn(Int) -> Text) -> Text {
  List.filled_by(region_count, n => "\{\{if region=r{n}}}{text(n)}\{\{end}}").join("")
}

pub fn regional_line() -> Text { by_region(n => "Call {n}.") }
