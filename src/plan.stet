// A plan is what a printer wants exposed on one sheet of paper.
import ./timing { ExposureMs }

pub data Plan { base_ms: ExposureMs }
