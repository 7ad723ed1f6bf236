// Steps and readings that the page's tests share.
import test_tabs { BrowserTab, css, wait }

pub fn count_on(tab: BrowserTab) -> Text { tab.texts(css(".count")).join("") }

// The names of the two cats in the question.
pub fn asked(tab: BrowserTab) -> List<Text> { tab.texts(css("main .side strong")) }

// Answers the question, and waits until the page will take another answer.
pub fn say(tab: BrowserTab, verdict: Str) {
  tab.click(verdict)
  wait(1s)
}
