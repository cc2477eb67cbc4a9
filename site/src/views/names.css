.variant-name { overflow-wrap: anywhere; }
.family-badge { max-width: 100%; height: auto; white-space: normal; overflow-wrap: anywhere; }
