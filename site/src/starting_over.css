/* This leaves room for the page's header. */
#changes-gone { scroll-margin-top: 5rem }
