.is-held { overflow-anchor: none }
