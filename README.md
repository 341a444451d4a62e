# metricspage
Renders counters, gauges and histograms as a page of monitoring text. SPEC.md has the brief.
