// Pages for the tests to share.
import ./pages { Gifts, Page, Rate }

// Two gifts in a thousand are huge.
pub const usual_gifts = "25:500,50:300,100:150,250:48,5000:2"

pub fn gifts(text: Str) -> Gifts { Gifts.read(text) else panic("a sample's gifts are valid") }

pub fn page(rate: Rate, mix: Str = usual_gifts) -> Page { Page { rate, gifts: gifts(mix) } }
