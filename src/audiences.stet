// Who is reading. An audience is written DEVICE.PLAN.REGION.LANGUAGE, as in tv.free.us.en.
import server/store
import ./names { Name }

pub data Audience { device: Name, plan: Name, region: Name, language: Name }

pub Audience is store.Row

pub type Attribute = device | plan | region | language

pub fn Audience.parse(word: Str) -> Audience? {
  claim if result is some(audience) { audience.spelling() == word }

  [device, plan, region, language] = word.split('.').list() else return none
  Audience {
    device: try Name.of(device),
    plan: try Name.of(plan),
    region: try Name.of(region),
    language: try Name.of(language),
  }
}

pub Audience is Shown {
  fn text(self) -> Text { "{@device}.{@plan}.{@region}.{@language}" }
}

pub spec fn Audience.spelling(self) -> [u8] {
  @device + ['.'] + @plan + ['.'] + @region + ['.'] + @language
}

pub fn listing(audiences: [Audience]) -> Text { audiences.map(it => "{it}").join(" ") }

pub fn Audience.value_of(self, attribute: Attribute) -> Str {
  match attribute {
    :device => @device
    :plan => @plan
    :region => @region
    :language => @language
  }
}

expect Audience.parse("tv.free.us.pt-br").map(it => "{it}") == "tv.free.us.pt-br"
expect Audience.parse(each("tv.free.us", "tv.free.us.en.x", "tv..us.en", "TV.free.us.en")) is none
