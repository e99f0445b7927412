// Whom a call should ring.

pub data Target { destination: Text }

pub data Plan { targets: List<Target> }
