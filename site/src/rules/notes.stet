// What the player believes about each relative.
import ./family { Trio }
import ./neighborhood { Delay }

pub data Note { delay: Delay? = none }

pub const blank_notes = Trio { gran: Note {}, dad: Note {}, pip: Note {} }
