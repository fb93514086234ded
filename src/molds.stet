// The rind molds.

pub type Mold = white | blue | red | grey
