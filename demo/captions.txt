good evening and
Good evening, and welcome to the whether
and welcome to the weather report
the weather report. Rain is on
the weather report. Rain is on
Rain is on its way
sunny again by
sunny again by Friday.
