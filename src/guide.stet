// What the game tells a player about itself.
import ./cast { Face, Sex, generation, list_titles, oldest, youngest }

fn titles(sex: Sex) -> Text { list_titles(Face.all.filter(face => face.sex == sex)) }

pub fn rules() -> Text {
  """
    You and a rival writer take turns adding revelations to one plot. Instead of
    adding one, you may challenge. If no family tree fits all that's been said,
    you win the episode. If one does, you lose it. Both of you may bluff, and if
    you add to a broken plot, the blame is yours.

    The cast: {titles(:woman)} (women), {titles(:man)} (men).
      * Two women, or two men, may be one person with a new face. But two faces
        seen together are never one person.
      * There's no budget for extras. If a line needs a third party, such as the
        parent that two siblings share, it's one of these six.
      * Everyone has at most one mother, one father and one spouse.
      * Everyone is {youngest} to {oldest}, and at least {generation} years older than their children.
        So nobody is ever their own ancestor.
      * Blood relatives never marry, or have a child together.
    """
}

pub const help = """
  Type a revelation like one of these, about any of the cast:
    Victor is Blair's father           or mother, son, daughter
    Victor is not Blair's father
    Delphine is Rex's grandmother      or grandfather, grandson, granddaughter
    Victor is not Blair's grandfather  not a parent of either of her parents
    Blair is Rex's sister              or brother: they share a parent, or both
    Rex is Blair's half-brother        siblings, and one has an unshared parent
    Rex is not Blair's brother         they share no parent, or are one person
    Rex is an only child               he has no sibling, and needs no parent
    Blair is Celeste's twin            siblings, with the same parents and age
    Celeste is Blair's aunt            a parent's sister, never by marriage
    Blair is Victor's niece            or nephew: Victor is her uncle
    Rex is Blair's cousin              his parent is her parent's sibling
    Rex is related to Blair            by blood, or as two faces of one person
    Rex is not related to Celeste      by blood
    Thorne is married to Blair
    Rex is not married to Blair        though each may have another spouse
    Rex is single                      he has no spouse
    Victor is Rex's father-in-law      the father of Rex's spouse
    Rex is Blair's brother-in-law      either is married to the other's sibling
    Delphine is Blair's stepmother     her parent's wife, but not her mother
    Victor is older than Rex           or younger
    Delphine is 64
    Rex is really Thorne               one person with two faces
    Rex was seen with Victor           two people
    Victor is back from the dead       he's also one of the other faces
  Initials will do, as in: v father b, t married b, r seen v, d 64,
  c aunt b, r not brother b, r single, r only child.
  Or type: challenge (or just !), recap, rules, help, quit.
  """
