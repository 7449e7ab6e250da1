// A fabrication record for the welds on steel beams.
import widgets/dialog
import ./layout { Layout, Missing }
import ./records
import ./screens/beam_screen
import ./screens/home
import ./screens/joint_screen
import ./screens/procedures_screen
import ./screens/record_screen
import ./screens/welders_screen

// Deleting a whole record is the one way to lose a result, so the page always asks first.
claim before records.remove_beam(_) { dialog.confirm returned true }

view NotFound() at else in Layout { <Missing what="page"/> }
