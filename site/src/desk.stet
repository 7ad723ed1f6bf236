// The saved casebook, and all that follows from it. The screens read these, and changes.stet has
// the ways to change them.
import ./catalog { Catalog }
import ./outlook { Outlook }
import ./parts { count_of_review }
import ./past_answers { as_it_was }
import ./profile { Profile, profiles_of }
import ./review { Review }
import ./saving

pub live casebook = saving.saved_casebook

// These two differ only in their times, and a sighting has the same position in both. The screens
// go by the corrected one.
pub live sheet_survey = @casebook.survey
pub live corrected_survey = @casebook.corrected()

pub live volunteers = @sheet_survey.volunteers
pub live time_order = @casebook.in_time_order()
pub live review = Review.of(@casebook) catch _ { panic("a contradiction is never saved or loaded") }
pub live catalog = Catalog.of(@review)
pub live profiles = profiles_of(@casebook, @catalog)
pub live outlook = Outlook.of(@review, @catalog)
pub live opening_count = count_of_review(as_it_was(@review, 0))

pub fn profile_of(sighting: Size) -> Profile? { @profiles[try @catalog.cat_of(sighting)] }
