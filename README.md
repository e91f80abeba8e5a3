# Fish pen oxygen forecast

An HTTP service that forecasts each pen's dissolved oxygen until sunrise. SPEC.md describes it.
