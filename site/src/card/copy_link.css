p { font-size: 0.85rem; }
p:has(.address) { flex-basis: 100%; margin-bottom: 0.4rem; }

.address {
  display: block;
  overflow-wrap: anywhere;
  font-weight: 700;
  user-select: all;
  -webkit-user-select: all;
}
