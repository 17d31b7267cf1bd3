# One Download, Several Links

A TCP server that stripes one file across a caller's fast and slow connections. SPEC.md has the brief.
