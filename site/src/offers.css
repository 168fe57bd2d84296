.list > li :is(div, small) { overflow: visible; white-space: normal }
