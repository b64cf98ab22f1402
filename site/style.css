@import "stet/look";
@import "./styles/portraits.css";

@palette { color: #7a2f4b; gray: warm }
