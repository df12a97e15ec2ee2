// A cell's numbered slots, and what they hold.
import json { Json }
import sql { Row }

const max_number = 9999

pub type Count = Int where 0 <= it <= max_number

// How many slots of each kind a cell's controller has. Each kind is numbered from 1.
pub data Capacity is Json, Row { positions: Count, tools: Count, inputs: Count, outputs: Count }
