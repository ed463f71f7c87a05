.footing { position: absolute; top: 0; left: 0; width: 1px; visibility: hidden; overflow-anchor: none; }
