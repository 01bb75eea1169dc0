/* This hangs unseen from the top of the page, where 100% is the window's height. So the page can
   always be scrolled by as much as it's taller than that. */
.page-extender {
  position: absolute;
  top: 0;
  width: 1px;
  visibility: hidden;
}
