// The page's state, and all the ways that a person can change it.
import ./mattress { Mattress }

pub var bed = Mattress()
