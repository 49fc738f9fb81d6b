# F-stop enlarger timer

An HTTP service that times darkroom exposures in stops. SPEC.md says what it's for.
