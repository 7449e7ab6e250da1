// A fabrication record for the welds on steel beams.
import ./layout { Layout, Missing }
import ./screens/beam_screen
import ./screens/home

view NotFound() at else in Layout { <Missing what="page"/> }
