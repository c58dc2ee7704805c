// Replies that several modules' routes send.
import json { Json }
import sql { Row }

// The id of whatever a request has added.
pub data Added is Json, Row { id: Int }
