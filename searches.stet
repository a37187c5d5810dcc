// What a search is asked, and what it finds.

import ./fleet { Equipment }
import ./roads { Junction }
import ./scratch { Storage }

pub data Incident { junction: Junction, needs: Equipment = 0 }

// A suitable vehicle whose shortest time is known.
pub data Candidate { vehicle: Int, time: Int, junction: Junction }

// How far a search spread, and which storage it ended in.
pub data Spread { junctions_reached: Size, storage: Storage }
