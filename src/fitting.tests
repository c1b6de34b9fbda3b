// What phone.tests and widths.tests share: the longest words, and the three ways not to fit.
import test_tabs { BrowserTab, css }
import ./cast { Actor }

// W is the widest letter, and a run of them has nowhere to break. "Wide " gives a text that does.
pub fn longest(size: Int, letters: Str = "W") -> Text {
  letters.repeat(size).first_bytes(size - 1) + "W"
}

pub fn longest_topic(letters: Str = "W") -> Text { longest(40, letters) }

// Gives them the longest name and business, and has them welcome just the longest topic.
pub fn use_longest_words(person: Actor, limit: Int, letters: Str = "W") {
  person.rename(longest(100, letters), longest(100, letters))
  person.welcome([longest_topic(letters)], limit)
}

// This suits any screen. It measures the page, and each part that could scroll or spill inside it.
pub fn scrolls_sideways(tab: BrowserTab) -> Bool {
  tab.overflows_horizontally(
    css("html, .data-table, td, .stats, .stats > div, .history small, .whoami")
  )
}

// This measures every element, so it's stricter, but only suits a screen with no table or list. A
// table has parts with no box to measure, and the look draws a list's links wider than their rows.
// It leaves out a one-line field, what's only for screen readers, the sidebar's shortened name, and
// what has no box.
pub fn anything_overflows(tab: BrowserTab) -> Bool {
  tab.overflows_horizontally(
    css("html, body *:not(input, .sr-only, .whoami .wide-only, [style*=contents])")
  )
}

// Whatever floats or is clipped can be past an edge without making anything scroll. It also counts
// if there are no such parts, or one has no width.
pub fn is_cut_off(tab: BrowserTab, parts: Str, screen_width: Int) -> Bool {
  boxes = tab.bounding_boxes(css(parts))
  boxes.is_empty()
    or boxes.any(box => box.width == 0.0 or box.x < 0.0 or box.x + box.width > F64(screen_width))
}
