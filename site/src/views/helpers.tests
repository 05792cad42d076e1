import test_tabs { css }

// The box of the work that has this number. The example's are numbered in the order it lists them.
pub fn box(number: Int) -> Text { css(".box[data-work='{number}']") }
