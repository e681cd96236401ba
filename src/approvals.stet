// What the manager sends to publish or reword an offer or a series. Each names the version that the
// manager read, so that a later change isn't published or undone unseen.
import error
import json { Json }
import ./state { OfferText, Title, Words }

pub data Approval is Json { version: Int }

pub fn Approval.check(self, current_version: Int) {
  check_version(@version, current_version, "the draft is")
}

pub data Rewording is Json { version: Int, title: Title, text: OfferText }

pub fn Rewording.check(self, current_version: Int) {
  check_version(@version, current_version, "the words are")
}

pub fn Rewording.words(self) -> Words { Words { title: @title, text: @text } }

fn check_version(named: Int, current: Int, subject: Literal) {
  if named != current {
    fail error.conflict("{subject} now at version {current}", code: "stale")
  }
}
