/* The scroll margin keeps it clear of the page's header. */
#setbacks { --gap: 0.5rem; width: 100%; outline: none; scroll-margin-top: 4.5rem }
