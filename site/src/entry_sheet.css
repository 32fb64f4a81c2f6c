p { overflow-wrap: anywhere; }
