// A record for the tests that has a claim, and lends its private field.
import steplimits { Reading }

pub type Claimed { level: F64 }
  claim @level < 3.0

pub Claimed is Reading { may read, build }
