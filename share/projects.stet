// What two people agree to try together.
import ./brief { Paragraph, Title }

pub type Weeks = Int where 1 <= it <= 12, "A trial lasts from 1 to 12 weeks."

pub data Project { title: Title, plan: Paragraph = "", weeks: Weeks }

pub fn Project.due(self, started: Moment) -> Moment { started + 168h * @weeks }
